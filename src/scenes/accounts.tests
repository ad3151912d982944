// Accounts, and the tokens that reach them.
import server/scenarios { checkpoint, kill, start }
import /src/access { Role }
import /src/main { admin_token, with_server }
import ./helpers { add_account, admin, enter_usage, hire, is_signed_in, with_token }

with main

test "an account has a name of 1 to 100 characters, and one of the three roles" {
  with_server(() => {
    for letter in ["a", "é"] {
      expect add_account(admin(), letter.repeat(100), "engineer").status() == 201
      expect add_account(admin(), letter.repeat(101), "engineer").status() == 400
    }

    expect add_account(admin(), "", "engineer").status() == 400
    expect add_account(admin(), "ann", "owner").status() == 400
  })
}

test "an account that doesn't exist gets no token" {
  with_server(() => { expect admin().post("/accounts/2/token", "").status() == 404 })
}

test "the server doesn't start without an ADMIN_TOKEN of 16 bytes, and says so" {
  is_set = each(false, true)
  with_server(() => {
    kill()
    if is_set {
      Keys.put("ADMIN_TOKEN", "a".repeat(15).bytes)
    } else {
      _ = Keys.known.swap_remove("ADMIN_TOKEN")
    }

    since = checkpoint()
    start([])
    expect since.exit_codes() == [2] and since.was_logged("ADMIN_TOKEN")

    Keys.put("ADMIN_TOKEN", "a".repeat(16).bytes)
    start([])
    expect is_signed_in("a".repeat(16))
  })
}

test "only the admin hands out tokens, and a new token ends the last one" {
  with_server(() => {
    eve = hire("eve", :engineer)
    expect enter_usage(eve, "eu", "2027-01-05", "1").status() == 204
    expect eve.post("/accounts/2/token", "").status() == 403
    expect admin().post("/accounts/2/token", "").status() == 201
    expect enter_usage(eve, "eu", "2027-01-05", "1").status() == 401
  })
}

test "the first admin isn't issued a token, since that couldn't end ADMIN_TOKEN" {
  with_server(() => {
    refused = admin().post("/accounts/1/token", "")
    expect refused.status() == 409 and refused.contains("ADMIN_TOKEN")
    expect is_signed_in(admin_token)
  })
}

// `issue` picks one of the accounts so far, and `change_setting` restarts with a new ADMIN_TOKEN.
type TokenStep = add_account(Role) | issue(u8) | change_setting

type TokenSteps = List<TokenStep> where it.size <= 8

test "each account is reached by its newest token, and by none that came before" (
  steps: TokenSteps,
) {
  with_server(() => {
    var setting: Text = admin_token

    // Every token that each account has had, oldest first. Account 1 comes first.
    var tokens: List<List<Text>> = [[setting]]
    for n, step in steps {
      operator = with_token("admin", setting)
      match step {
        :add_account(role) => {
          expect add_account(operator, "ann", role.name).int_at("id") == tokens.size + 1
          tokens.push([])
        }
        :issue(choice) => {
          at = Int(choice) % tokens.size
          reply = operator.post("/accounts/{at + 1}/token", "")
          if at == 0 and reply.status() == 409 { continue }
          tokens[at].push(reply.text_at("token"))
        }
        :change_setting => {
          setting = "{admin_token}, changed in step {n}"
          Keys.put("ADMIN_TOKEN", setting.bytes)
          start([])
          tokens[0].push(setting)
        }
      }
    }

    for history in tokens {
      for at, token in history { expect is_signed_in(token) == (at == history.size - 1) }
    }
  })
}
