// These tests run the real server on a simulated network, disk and clock.
import json
import server/scenarios { Reply, TestClient, anonymous, as_user, kill, start }

with scenarios

const token = "a-token-for-the-tests"

fn with_server(scenario: fn()) {
  scenarios.run(main, settings: ["TOKENS=base:{token}"], scenario)
}

fn client() -> TestClient {
  as_user("base").with_header("authorization", "Bearer {token}")
}

fn declare(length: Int, block_size: Int, sha256: Str = "0".repeat(64)) -> Reply {
  file = json.object().put("length", length).put("block_size", block_size).put("sha256", sha256)
  client().post("/uploads/ice/packets", json.object().object("file", file).finish())
}

test "a declaration outlasts a crash, and can be repeated but not changed" {
  with_server(() => {
    expect declare(10, 4).status() == 200
    kill()
    start([])
    expect declare(11, 4).text_at("error") == "different_file"
    expect declare(10, 4).status() == 200
  })
}

test "a declaration outside the limits is refused" {
  with_server(() => {
    expect declare(-1, 4).status() == 400
    expect declare(10, 0).status() == 400
    expect declare(10, 65_537).status() == 400
    expect declare(16_385, 1).status() == 400
    expect declare((64 << 20) + 1, 65_536).status() == 400
    expect declare(10, 4, "abc").status() == 400
    expect declare(64 << 20, 4096).status() == 200
  })
}

test "a stranger is refused" {
  with_server(() => {
    expect anonymous().post("/uploads/ice/packets", "\{}").status() == 401
  })
}
