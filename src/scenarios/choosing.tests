// Which tenant `hold`, `release` and `promise` take.
import server/scenarios
import ../main { with_empty_root }
import ./helpers/commands { expect_refusal }
import ./helpers/departures {
  Choices, Choosing, Departure, Name, check_choices, cooling_acme, numbers_where,
}
import ./helpers/tenants { Place, future, past, plant }

fn is_remaining_acme(one: Departure) -> Bool {
  one.name == :acme and one.damage is none and one.place is :cooling | :deleting
}

fn is_acme_alone(departures: [Departure]) -> Bool {
  departed = departures.filter(one => one.place != :restored)
  departed.all(one => one.damage is none) and departed.count(one => one.name == :acme) == 1
}

fn check_command(departures: [Departure], command: Choosing) {
  by_number = numbers_where(departures, is_remaining_acme)
  choices = Choices {
    by_name: if is_acme_alone(departures) { by_number.first() } else { none },
    by_number,
  }

  check_choices(
    departures,
    are_held: true,
    command.arguments,
    choices,
    (number, outcome, changed) => {
      expect outcome.exit_code == 0 and changed == ["srv/.gently/{command.folder}/{number}"]
    },
  )
}

test "a command that can't choose a tenant says why" with scenarios {
  with_empty_root(() => {
    plant(1, "acme", :deleted, past)
    plant(2, "acme", :deleting, past)
    plant(3, "bolt", :restored, future)
    plant(4, "cog", :deleted, past)
    expect_refusal(
      "promise acme none",
      "more than one departed tenant is named acme. For one that's not deleted, add --number 2",
    )

    expect_refusal("promise bolt none", "no departed tenant is named bolt")
    expect_refusal("promise bolt none --number 3", "tenant number 3 is no longer in the trash")
    expect_refusal("promise bolt none --number 2", "tenant number 2 is named acme")
    expect_refusal("promise cog none", "tenant number 4 has been deleted")
  })
}

test "a command takes the numbered tenant or the only one of that name, or changes nothing" (
  departures: [Departure; 3],
  command: Choosing,
) with scenarios {
  check_command(departures, command)
}

test "whatever became of another tenant, a command is right about one that's cooling off"
    with scenarios {
  other = Departure {
    name: each(Name.all),
    place: each(Place.all),
    is_due: true,
    damage: each(none, :junk, :gone, :unreadable),
  }

  check_command(each([cooling_acme, other], [other, cooling_acme]), each(Choosing.all))
}
