import server/scenarios
import ./scenes { define_permission, log_in, ok, refusal, sign_up, with_server }

test "the platform defines permissions, which any member can read" with scenarios {
  with_server(() => {
    (platform, pat) = (log_in("platform"), sign_up("pat"))
    expect define_permission(platform, "calendar", "write read read").status() == 201
    expect define_permission(pat, "mail", "send").status() == 403

    listed = pat.get("/permissions")
    expect listed.int_at("permissions.size") == 1
    expect listed.json_at("permissions.0.operations") == `["read","write"]`
  })
}

test "a new permission needs a name and operations of its own" with scenarios {
  with_server(() => {
    platform = log_in("platform")
    ok(define_permission(platform, "calendar", "read write"))
    expect refusal(define_permission(platform, "calendar", "share")) == "409 name_taken"
    expect refusal(define_permission(platform, "agenda", "list read")) == "409 operation_taken"
    expect refusal(define_permission(platform, "agenda", "")) == "422 no_operations"
  })
}
