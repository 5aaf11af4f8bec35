// Starts and calls the built server, for the scripts in this folder.
import exec
import json { Json }
import settings
import web

pub data Road is Json { id: Text }
pub data Coverage is Json { unpaved_m2: F64, under_rolled_m2: F64, compacted_m2: F64 }

fn token(name: Str) -> Text { "{name}-0123456789abcdef" }

pub fn client(name: Str) -> web.Client {
  url = settings.url("URL") else panic("URL isn't set")
  web.Client { site: web.site(url), auth: web.bearer_from_secret(token(name), url), timeout: 2m }
}

// Starts the server, and waits until it says that it's ready.
pub fn start() -> exec.Child {
  program = settings.program("PROGRAM") else panic("PROGRAM isn't set")
  options = exec.Start {
    output: :pipe,
    error: :inherit,
    overrides: exec.any_environment(),
    env: [
      exec.Variable { name: "FOREMAN_TOKENS", value: "fran:{token("fran")}" },
      exec.Variable { name: "INSPECTOR_TOKENS", value: "ines:{token("ines")}" },
      exec.Variable { name: "PAVER_TOKENS", value: "paver:{token("paver")}" },
      exec.Variable { name: "ROLLER_TOKENS", value: "roller:{token("roller")}" },
    ],
  }

  :started(server) = exec.start(program, options) else panic("the server didn't start")
  if Exec.stream(server, :output)?.next() is none { panic("the server didn't start") }
  server
}
