// Staff keep the shippers' accounts.
import json { Json }
import smtp
import sql { Row }
import server/db { Tx }
import server/http { Created, Staff }
import server/row
import server/verbs { Verbs }
import ./access

pub fn add_routes(edit router: http.Router<Text>) { router.change("POST /shippers", add_shipper) }

type Name = Text where 1 <= it.char_count() <= 100
type Email = Text where smtp.Address.parse(it) is not none, "must be an email address"

data Details is Json { name: Name, email: Email }
data Added is Json, Row { id: Int }

fn add_shipper(staff: Staff<Text>, edit tx: Tx, new: Details) -> Created<Added> {
  Created(row.required(tx.execute_one<Added>("""
    insert into {access.shippers_for_staff(staff)} (name, email) values ({new.name}, {new.email})
    returning *
    """)))
}
