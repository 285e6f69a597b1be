# gently

Removes departed tenants' enormous trees in the background. SPEC.md has the brief.
