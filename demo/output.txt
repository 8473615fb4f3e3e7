Baseline
  db.replica_id   usually missing, except where role is db
  host.name       unique to each machine
  http.proxy      usually ""
  kernel.version  no majority: 266 have "6.6", 134 have "6.1"
  log.level       usually "info"
  log.trace_file  usually missing
  ntp.server      by region, with 1 exception: ap "time.ap.example", eu "time.eu.example", us "time.us.example"
  pool.size       by role, with 0 exceptions: db "500", web "100"
  ssh.root_login  usually "no"

Patch for node-017, node-018, node-203
  log.level: "debug" -> "info"
  log.trace_file: "trace.log" -> missing

Patch for node-064, node-311
  http.proxy: missing -> ""

Patch for node-042
  ntp.server: "time.us.example" -> "time.eu.example"

Patch for node-399
  ssh.root_login: "yes" -> "no"

After patching, 0 groups deviate.
