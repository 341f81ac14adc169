// Starting on data that an earlier release saved, which spelled addresses differently.
import server/members
import server/rules
import server/saved_state
import server/scenarios { anonymous, start }
import ./addresses { expect_taken, reset_password, signed_in_as }
import ./main { play_after }
import ./state { Person, State, database }

with scenarios

// An account as an earlier release saved it. Its password is "a-password".
data Account { joined_as: Text, person: Person }

fn save(accounts: [Account]) {
  with saved_state.Store = database.open(state.store_options) {
    for account in accounts {
      hash = members.hash_password("a-password", database)
      database.change(rules.no_caller(), (db, tx) => {
        id = members.add_account(edit tx, account.joined_as, hash, database).id
        members.confirm_address(edit tx, id, account.joined_as, members.allowed_by_app(), database)
        saved_state.act_as(edit tx, id)
        db.people.insert(id, account.person)
      })
    }

    database.close()
  }
}

test "an account from before has every spelling of its address" {
  spellings: List<Text> = ["zoë@bücher.example", "zoë@xn--bcher-kva.example", "ZOË@ｂücher.example"]
  zoe = Account { joined_as: each(spellings), person: Person { name: "Zoë", email: spellings[1] } }
  play_after(
    () => save([zoe]),
    () => {
      expect spellings.all(email => signed_in_as(email) == "Zoë")
      for email in spellings { expect_taken(email) }
      reset_password(each(spellings), "another-password")
      expect signed_in_as(zoe.joined_as, "another-password") == "Zoë"
    },
  )
}
