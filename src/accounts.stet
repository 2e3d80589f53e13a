// The admin adds accounts.
import json { Json }
import server/db { Tx }
import server/http { Created }
import server/row
import server/verbs { Verbs }
import ./access { Admin, Role }
import ./fields { Added, Name }

pub fn add_routes(edit router: http.Router<Text>) { router.change("POST /accounts", add_account) }

data NewAccount is Json { name: Name, role: Role }

fn add_account(admin: Admin, edit tx: Tx, new: NewAccount) -> Created<Added> {
  Created(row.required(tx.execute_one<Added>("""
    insert into {admin.accounts()} (name, role) values ({new.name}, {new.role}) returning id
    """)))
}
