// Who may use the routes.
import server/scenarios { anonymous, as_user }
import ./helpers { lab_token, post_lines, with_server }
import ./samples { aurora }

with scenarios

test "every route refuses a stranger" {
  with_server(() => {
    stranger = anonymous().with_header("authorization", "Bearer [REDACTED]")
    for path in ["", "/ice", "/ice/bytes?from=0&to=1", "/ice/content", "/ice/contradictions"] {
      expect stranger.get("/uploads{path}").status() == 401
    }

    for path in ["", "/ice/packets", "/ice/lines"] {
      expect stranger.get("/outgoing{path}").status() == 401
    }

    for path in ["/uploads/ice", "/outgoing/ice"] { expect stranger.delete(path).status() == 401 }
    expect stranger.put("/outgoing/ice", "\{}").status() == 401
    expect stranger.post("/uploads/ice/lines", "", :text).status() == 401
    expect anonymous().post("/uploads/ice/packets", "\{}").status() == 401
  })
}

test "only the health check needs no token" {
  with_server(() => {
    expect anonymous().get("/healthz").status() == 200
    expect anonymous().get("/uploads").status() == 401
  })
}

test "any token may finish and remove an upload that another began" {
  with_server(() => {
    lab = as_user("lab").with_header("authorization", "Bearer {lab_token}")
    expect post_lines("shared", aurora.body([[0]])).status() == 200
    rest = "{aurora.line([1])}\n{aurora.line([2])}\n"
    expect lab.post("/uploads/shared/lines", rest, :text).text_at("upload.status") == "complete"
    expect lab.delete("/uploads/shared").status() == 204
  })
}
