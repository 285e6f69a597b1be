// gently ROOT COMMAND
//
// ROOT is the folder that has a folder for each tenant.
import cli
import io
import ./report { say, show_time }
import ./terms { Promise, TenantName, Terms, is_on_calendar }
import ./trash { Trash }

// Deletes departed tenants' folders in the background, in fair turns.
data Gently {
  root: cli.File,  // the folder that has a folder for each tenant
  command: Command,
}

type Command =
  | retire(tenant: TenantName, Retire)  // take a tenant's folder out of use
  | restore(tenant: TenantName)         // put it back, during its cooling-off period
  | status                              // list the departed tenants

data Retire {
  cool_off: CoolOff = 168h,  // how long it can still be restored
  promise: Promise?,         // when it has to be gone
}

type CoolOff = Duration where it >= 0s, "can't be negative"

Gently is cli.Cli { root as "ROOT", command as "COMMAND" }

Retire is cli.Cli {
  cool_off as "--cool-off DURATION", promise as "--promise DATE"
}

fn retire(root: Path, name: TenantName, options: Retire) -> u8 {
  now = Clock.now()
  cooling_ends = now + options.cool_off
  if not is_on_calendar(cooling_ends) {
    return cli.report(cli.invalid("gently", "--cool-off has to end before the year 10000"))
  }

  terms = Terms { name, retired_at: now, cooling_ends, promised_by: options.promise?.by }
  Trash.open_or_create(root).retire(terms)
  say("{name} is retired, and can be restored until {show_time(cooling_ends)}")
  0
}

fn restore(root: Path, name: TenantName) -> u8 {
  Trash.open_or_create(root).restore(name)
  say("{name} is restored")
  0
}

fn status(root: Path) -> u8 {
  var tenants = List<Terms>()
  if Trash.open_to_read(root) is some(bin) { tenants = bin.ids(:cooling).map(id => bin.terms(id)) }
  io.write_stdout(report.format_status(tenants, Clock.now()))
  0
}

fn main() -> u8 {
  Gently { root, command } = cli.read<Gently>("gently") catch e { return cli.report(e) }
  {
    match command {
      :retire(name, options) => retire(root.path(), name, options)
      :restore(name) => restore(root.path(), name)
      :status => status(root.path())
    }
  } catch e {
    io.report(1, "gently: {e}")
  }
}
