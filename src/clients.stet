// The advertisers who pay for display.
import json { Json }
import sql { Row }
import server/db { Page, Tx }
import server/http { Created }
import server/verbs { Verbs }
import ./access { Manager, Viewer }
import ./api { Added, Name, Paging }

pub fn add_routes(edit router: http.Router<Text>) {
  router.query("GET /clients", list_clients)
  router.change("POST /clients", add_client)
}

data Client is Json, Row { id: Int, name: Text }

fn list_clients(viewer: Viewer, edit tx: Tx, paging: Paging) -> Page<Client> {
  tx.page<Client>(viewer.reach.clients(), "id", paging.page())
}

data NewClient is Json { name: Name }

fn add_client(manager: Manager, edit tx: Tx, new: NewClient) -> Created<Added> {
  clients = access.managed_clients(manager)
  api.created(
    tx.execute_one<Added>("insert into {clients} (name) values ({new.name}) returning id")
  )
}
