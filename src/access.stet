// Who a client is. Boats and gauges sign in with tokens from the environment.
import net
import server/auth_throttle
import server/config
import ./refusal { Refusal }
import ./river { River }
import ./units { Name }

pub type Role = boat | gauge
pub type Caller = anonymous | boat(Name) | gauge(Name)

pub type Credentials { boats: config.Tokens, gauges: config.Tokens }

pub fn Credentials.from_env(river: River) -> Credentials {
  boats = config.tokens_from_env("BOAT_TOKENS")
  gauges = config.tokens_from_env("GAUGE_TOKENS")
  if boats.overlaps(gauges) {
    fail config.exit_error(2, "a boat and a gauge share a token")
  }

  for name in boats.names() {
    if Name.of(name) is none {
      fail config.exit_error(2, "the name {name} isn't 1 to 40 of a-z, 0-9, _ and -")
    }
  }

  for name in gauges.names() {
    if not river.has_gauge(name) {
      fail config.exit_error(2, "the river file has no gauge {name}")
    }
  }

  Credentials { boats, gauges }
}

pub fn Credentials.sign_in(self, socket: net.Conn, role: Role, token: Str) -> Caller {
  // A caller is the owner of the token that it gave, among the tokens of its own kind.
  claim if succeeds {
    any auth_throttle.verify_token_text(_, given, tokens) returned outcome {
      given == token and outcome is :valid(owner) and match result {
        :boat(name) => name == owner and identical(tokens, @boats)
        :gauge(name) => name == owner and identical(tokens, @gauges)
        :anonymous => false
      }
    }
  }

  tokens = match role {
    :boat => @boats
    :gauge => @gauges
  }

  match auth_throttle.verify_token_text(socket, token, tokens) {
    :valid(owner) => {
      name = Name.of(owner) else panic("names were checked at startup")
      match role {
        :boat => :boat(name)
        :gauge => :gauge(name)
      }
    }
    :invalid => fail Refusal.token
    :try_later => fail Refusal.busy
  }
}
