// Who may do what. The operator gives each person and machine a name and a token, in one setting
// for each role. They all work for one contractor, and share its roads.
import error
import settings
import server/auth
import server/config
import server/http { SignedIn }
import server/verbs { NoDatabase }

type Role = roller | paver | inspector | foreman

pub type Crew { tokens: List<(Role, config.Tokens)> }

pub fn Crew.from_settings() -> Crew {
  tokens: List<(Role, config.Tokens)> = [
    (:roller, config.tokens_from_env("ROLLER_TOKENS")),
    (:paver, config.tokens_from_env("PAVER_TOKENS")),
    (:inspector, config.tokens_from_env("INSPECTOR_TOKENS")),
    (:foreman, config.tokens_from_env("FOREMAN_TOKENS")),
  ]

  // Two machines with one name would have their reports mixed into one track.
  for at, (role, own) in tokens {
    for (other_role, others) in tokens[..at] {
      if own.overlaps(others) or own.names().any(name => others.has(name)) {
        fail settings.invalid("*_TOKENS", "a name or a token is both {role} and {other_role}")
      }
    }
  }

  Crew { tokens }
}

pub fn Crew.sign_in(self, request: http.SignInRequest) -> auth.SignIn<Text> {
  for (role, tokens) in @tokens {
    if auth.verify_token(request.bearer(), tokens) is some(proof) {
      return auth.by_proof(proof, Int(role))
    }
  }

  :unknown
}

fn permit(caller: SignedIn<Text>, roles: [Role]) {
  if not roles.any(role => Int(role) == caller.role) {
    fail error.forbidden("Your role can't do this.", code: "wrong_role")
  }
}

pub check Roller { pub caller: SignedIn<Text> }

pub Roller is verbs.Caller<Text> {
  checks = ["roller"]
  fn admit(take by: SignedIn<Text>, _given: (), edit _tx: NoDatabase) -> Roller {
    permit(by, [:roller])
    Roller { caller: by }
  }
}

pub check Paver { pub caller: SignedIn<Text> }

pub Paver is verbs.Caller<Text> {
  checks = ["paver"]
  fn admit(take by: SignedIn<Text>, _given: (), edit _tx: NoDatabase) -> Paver {
    permit(by, [:paver])
    Paver { caller: by }
  }
}

pub check Foreman { pub caller: SignedIn<Text> }

pub Foreman is verbs.Caller<Text> {
  checks = ["foreman"]
  fn admit(take by: SignedIn<Text>, _given: (), edit _tx: NoDatabase) -> Foreman {
    permit(by, [:foreman])
    Foreman { caller: by }
  }
}

pub check Inspector { pub caller: SignedIn<Text> }

pub Inspector is verbs.Caller<Text> {
  checks = ["inspector"]
  fn admit(take by: SignedIn<Text>, _given: (), edit _tx: NoDatabase) -> Inspector {
    permit(by, [:inspector])
    Inspector { caller: by }
  }
}

// A foreman or an inspector, who may both read everything. A machine may read nothing.
pub check Person {}

pub Person is verbs.Caller<Text> {
  checks = ["person"]
  fn admit(take by: SignedIn<Text>, _given: (), edit _tx: NoDatabase) -> Person {
    permit(by, [:foreman, :inspector])
    Person {}
  }
}
