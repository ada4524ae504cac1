// Who may use the server. A handheld signs in with a token, which stands for a team or a person.
import net
import server/auth_throttle
import server/config
import ./cargo

pub type Staff { tokens: config.Tokens, supervisors: List<Text> }

pub type User { pub readonly name: Text, pub readonly is_supervisor: Bool }

pub type SignInFailure = denied | try_later

pub fn from_env() -> Staff {
  tokens = config.tokens_from_env("TOKENS")

  // A name is one word of a reply.
  for name in tokens.names() {
    _ = cargo.parse_name(name) catch _ {
      fail config.invalid("TOKENS", "a name has to be 1 to 32 letters, digits or hyphens")
    }
  }

  supervisors = config.list("SUPERVISORS")
  if supervisors.is_empty() or not supervisors.all(name => tokens.has(name)) {
    fail config.invalid("SUPERVISORS", "it has to list one or more of the names in TOKENS")
  }

  Staff { tokens, supervisors }
}

pub fn Staff.sign_in(self, socket: net.Conn, token: Str) -> User fails SignInFailure {
  // **Sign-in.** The user is the token's owner, and is a supervisor exactly if that name is listed.
  // - Looking the token up is only tested.
  claim if succeeds {
    auth_throttle.verify_token_text(_, token, _) returned :valid(result.name)
      and result.is_supervisor == any name in @supervisors { name == result.name }
  }

  match auth_throttle.verify_token_text(socket, token, @tokens) {
    :valid(name) => User { name, is_supervisor: @supervisors.has(name) }
    :invalid => fail SignInFailure.denied
    :try_later => fail SignInFailure.try_later
  }
}
