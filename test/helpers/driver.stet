// What the scripts in test/ and slow/ share. Each starts in an empty folder, with the program's
// path in PROGRAM, a free port in PORT and its address in URL.
import exec
import io
import json { Json }
import settings
import web

// Starts the server, and waits until it says that it's ready.
pub fn start(
  memory: Setting? = none,
  data: Setting = "data",
  pauses_jobs: Bool = false,
) -> exec.Child {
  program = settings.program("PROGRAM") else panic("PROGRAM isn't set")
  var options = exec.Start {
    output: :pipe,
    overrides: exec.any_environment(),
    settings: [
      exec.EnvVar { name: "DATA", value: data },
      exec.EnvVar { name: "PLATFORM_NAME", value: "platform" },
      exec.EnvVar { name: "PLATFORM_PASSWORD", value: "platform password" },
    ],
  }

  if memory is some(limit) {
    options.settings.push(exec.EnvVar { name: "STET_MEMORY", value: limit })
  }

  if pauses_jobs {
    options.settings.push(exec.EnvVar { name: "STET_PAUSE_JOBS", value: "1" })
  }

  :started(server) = exec.start(program, options) else panic("the server didn't start")
  if Exec.stream(server, :output)?.next() is none { panic("the server didn't start") }
  server
}

// Makes a data folder out of the files that were embedded from one in test/old_data/.
pub fn unpack_data(files: [(Str, [u8])], folder: Path = "data") {
  io.make_folders(folder)
  for (name, bytes) in files { io.save("{folder}/{name}", bytes) }
}

pub fn request_of(method: Literal, body: Str) -> web.Request {
  web.Request { method, body: if body.is_empty() { :empty } else { :json(body) } }
}

pub fn status_of(api: web.Client, method: Literal, path: Url, body: Str = "") -> Int {
  api.send(path, request_of(method, body)).status() else panic("the server didn't reply")
}

// Sends a request that has to work.
pub fn call(api: web.Client, method: Literal, path: Url, body: Str = "") -> json.Doc {
  began = Clock.monotonic()
  reply = api.request(path, request_of(method, body))
  took = Clock.monotonic() - began
  if took > 100ms { Log.line("{method} {path} took {took}") }
  json.parse(reply.body)
}

data Login is Json { name: Text, password: Text }

pub fn enter(url: Url, path: Url, name: Str) -> web.Client {
  var api = web.Client { site: web.site(url) }
  login = json.encode(Login { name, password: "{name} password" })
  api.auth = web.bearer_from_secret(call(api, "POST", path, login).at("token").text(), url)
  api
}
