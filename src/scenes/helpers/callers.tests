// Who calls the server. Their tokens are in src/main.tests.
import server/scenarios { TestClient, as_user }

pub fn caller(name: Str) -> TestClient {
  as_user(name).with_header("authorization", "Bearer [REDACTED]{name}")
}

pub fn designer() -> TestClient { caller("ann") }

pub fn page_server() -> TestClient { caller("web") }

// The test client leaves out an empty header, so this adds a space, which HTTP strips.
pub fn if_match(tags: Str, name: Str = "ann") -> TestClient {
  caller(name).with_header("if-match", " {tags}")
}
