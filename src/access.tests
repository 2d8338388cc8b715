// Who may use the routes.
import server/scenarios { anonymous }
import ./helpers { with_server }

with scenarios

test "every route refuses a stranger" {
  with_server(() => {
    stranger = anonymous().with_header("authorization", "Bearer [REDACTED]")
    for path in ["", "/ice", "/ice/bytes?from=0&to=1", "/ice/content", "/ice/contradictions"] {
      expect stranger.get("/uploads{path}").status() == 401
    }

    for path in ["", "/ice/packets", "/ice/lines"] {
      expect stranger.get("/outgoing{path}").status() == 401
    }

    for path in ["/uploads/ice", "/outgoing/ice"] { expect stranger.delete(path).status() == 401 }
    expect stranger.put("/outgoing/ice", "\{}").status() == 401
    expect stranger.post("/uploads/ice/lines", "", :text).status() == 401
    expect anonymous().post("/uploads/ice/packets", "\{}").status() == 401
  })
}
