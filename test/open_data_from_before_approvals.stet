// Opens data from before publishers needed approval, or features had marks.
import exec
import settings
import web
import ./helpers/driver { call, enter, start, status_of, unpack_data }
import ./helpers/office { connection_json }

// The last build without approvals wrote this. It has the permissions calendar, files and mail,
// Pat's publisher acme and its app, and Ann's company and connection.
const old_data = embed "old_data/before_approvals/"
const company = "066464971194f8835c3436ede43b4b0c"

// These are that build's replies, but for the empty `denied` and the false `is_essential`.
const old_app = `{"id":"0664649711a0b0fc71f6ca8cc68be326","name":"Plan\nner","publisher":"acme","features":[{"name":"agenda","is_essential":false,"permissions":["calendar"],"retired_operations":[]}]}`
const old_connection = `{"id":"0664649711a4983cb787ee265f04f89c","company":"066464971194f8835c3436ede43b4b0c","employee":"m066464971155027dd6a7f4314a093c68","app":"0664649711a0b0fc71f6ca8cc68be326","operations":["events.read"],"permissions":["calendar"],"agreed":["calendar"],"withdrawn":[],"features":[{"name":"agenda","is_essential":false,"is_enabled":true,"not_agreed":[],"blocked":[],"denied":[],"retired_operations":[]}],"ask_user":[],"ask_administrator":[]}`

const declaration = `{"name":"Notes","features":[{"name":"attach","permissions":["files"]}]}`

fn check_old_rows(platform: web.Client, ann: web.Client) {
  publisher = call(platform, "GET", "/publishers")
  if not publisher.at("items").item(0).at("is_approved").bool() { panic("acme isn't approved") }

  apps = call(ann, "GET", "/apps")
  if apps.at("items").item(0).json() != old_app { panic("the app has changed") }

  connections = call(ann, "GET", "/companies/{company}/connections")
  if connections.at("items").item(0).json() != old_connection {
    panic("the connection has changed")
  }

  decisions = call(ann, "GET", "/companies/{company}/decisions")
  if decisions.at("items").json() != "[]" { panic("old data has a decision") }

  // A stored name that would now be refused doesn't hold up an edit of its row.
  if status_of(ann, "PUT", "/companies/{company}/departments/legal") != 204 {
    panic("the company can't be edited")
  }

  name = call(ann, "GET", "/companies/{company}").at("name").text()
  if name != "Ini\ntech" { panic("the company's name has changed") }
}

fn main() {
  url = settings.url("URL") else panic("URL isn't set")
  unpack_data(old_data)
  server = start(memory: "1G")
  (pat, ann) = (enter(url, "/login", "pat"), enter(url, "/login", "ann"))
  check_old_rows(enter(url, "/login", "platform"), ann)
  app = call(pat, "POST", "/publishers/acme/apps", declaration).at("id").text()
  wanted = connection_json(app, ["files"])
  connection = call(ann, "POST", "/companies/{company}/connections", wanted).at("id").text()
  _ = call(ann, "POST", "/connections/{connection}/withdraw", `{"permissions":["files"]}`)
  _ = exec.stop(server, :term, 10s)
}
