// The advertisers who pay for display.
import json { Json }
import server/db { Tx }
import server/http { Created }
import server/verbs { Verbs }
import ./access { Manager }
import ./api { Added, Name }

pub fn add_routes(edit router: http.Router<Text>) { router.change("POST /clients", add_client) }

data NewClient is Json { name: Name }

fn add_client(manager: Manager, edit tx: Tx, new: NewClient) -> Created<Added> {
  api.created(
    tx.execute_one<Added>(
      "insert into {access.managed_clients(manager)} (name) values ({new.name}) returning id"
    )
  )
}
