// The model's two shippers. A caller of none is staff.
import server/scenarios { TestClient }
import ../scenes

pub type Shipper = ann | bo

pub fn Shipper.id(self) -> Int { Int(self) + 1 }

// The lists are by shipper.
pub type Accounts { clients: List<TestClient>, addresses: List<Text> }

pub fn Accounts.new() -> Accounts {
  Accounts {
    clients: Shipper.all.map(shipper => scenes.add_shipper(shipper.name)),
    addresses: Shipper.all.map(shipper => "{shipper.name}@example.com"),
  }
}

pub fn Accounts.client(self, caller: Shipper?) -> TestClient {
  if caller is some(shipper) { @clients[Int(shipper)] } else { scenes.admin() }
}

pub fn Accounts.address(self, shipper: Shipper) -> Text { copy @addresses[Int(shipper)] }

pub fn Accounts.change_address(edit self, shipper: Shipper) {
  @addresses[Int(shipper)] = "new.{@address(shipper)}"
  body = scenes.shipper_json(shipper.name, @address(shipper))
  expect scenes.admin().put("/shippers/{shipper.id()}", body).status() == 204
}
