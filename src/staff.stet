// Who may use the server. A handheld signs in with a token, which stands for a team or a person.
import json
import net
import settings
import server/auth_throttle
import server/config
import ./cargo
import ./protocol

const min_token_bytes = 16

pub type Staff { tokens: config.Tokens, supervisors: List<Text> }

pub type User { pub readonly name: Text, pub readonly is_supervisor: Bool }

pub type SignInFailure = denied | try_later

pub fn from_env() -> Staff {
  tokens = config.tokens_from_env("TOKENS")

  given = given_tokens()
  if given.any(token => token.size < min_token_bytes) {
    fail config.invalid("TOKENS", "a token has to have at least 16 bytes, or it could be guessed")
  }

  if not given.all(token => protocol.hello_can_carry(token)) {
    fail config.invalid(
      "TOKENS",
      "a token has to be one word of at most 506 bytes, to fit in a HELLO",
    )
  }

  // A name is one word of a reply.
  for name in tokens.names() {
    _ = cargo.parse_name(name) catch _ {
      fail config.invalid("TOKENS", "a name has to be 1 to 32 letters, digits or hyphens")
    }
  }

  supervisors = config.list("SUPERVISORS")
  if supervisors.is_empty() or not supervisors.all(name => tokens.has(name)) {
    fail config.invalid("SUPERVISORS", "it has to list one or more of the names in TOKENS")
  }

  Staff { tokens, supervisors }
}

// A `config.Tokens` only keeps hashes, so this reads the tokens again, from a setting that it has
// accepted. That's either a JSON object whose keys are the tokens, or `name:token` pairs.
fn given_tokens() -> List<Text> {
  secret = settings.secret("TOKENS") else panic("TOKENS has already been read")
  setting: Str = secret.expose()
  if not setting.trim().starts_with("\{") {
    return setting.split(',').map(pair => copy (pair.cut(':').1 else panic("a pair has a colon")))
  }

  // The reader's own message could quote a token.
  owners = json.try_decode<Map<Text, Text>>(setting)
    else fail config.invalid("TOKENS", "it isn't a JSON object of tokens and their names")
  owners.keys()
}

pub fn Staff.sign_in(self, socket: net.Conn, token: Str) -> User fails SignInFailure {
  // **Sign-in.** The user is the token's owner, and is a supervisor exactly if that name is listed.
  // - Looking the token up is only tested.
  claim if succeeds {
    auth_throttle.verify_token_text(_, token, _) returned :valid(result.name)
      and result.is_supervisor == any name in @supervisors { name == result.name }
  }

  match auth_throttle.verify_token_text(socket, token, @tokens) {
    :valid(name) => User { name, is_supervisor: @supervisors.has(name) }
    :invalid => fail SignInFailure.denied
    :try_later => fail SignInFailure.try_later
  }
}
