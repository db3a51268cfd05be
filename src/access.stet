// Who may call. Designers manage the artwork, and page servers only ask for pictures.
import settings
import server/auth
import server/config
import server/http
import ./state { designer_role, page_server_role }

pub type Callers { designers: config.Tokens, page_servers: config.Tokens }

pub fn Callers.from_settings() -> Callers {
  designers = config.tokens_from_env("DESIGNER_TOKENS")
  page_servers = config.tokens_from_env("PAGE_SERVER_TOKENS")

  // Callers with one name are one user to the server, so a name mustn't have two roles.
  if designers.overlaps(page_servers) or designers.names().any(name => page_servers.has(name)) {
    fail settings.invalid("PAGE_SERVER_TOKENS", "shares a name or a token with DESIGNER_TOKENS")
  }

  Callers { designers, page_servers }
}

pub fn Callers.sign_in(self, request: http.SignInRequest) -> auth.SignIn<Text> {
  if auth.verify_token(request.bearer(), @designers) is some(designer) {
    return auth.by_proof(designer, designer_role)
  }

  auth.by_proof(auth.verify_token(request.bearer(), @page_servers), page_server_role)
}
