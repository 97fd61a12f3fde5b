// What the scenes share.
import calls { ExportCall }
import test_tabs { BrowserTab }
import server/scenarios { TestClient }
import ./account { joined }
import ./checklists
import ./teams

// A print shop's checklist. Ann owns it, and Bo is on its team.
pub data Shop { id: Text, ann: TestClient, bo: TestClient }

pub fn empty_shop(max_lines: Int = 4) -> Shop {
  (ann, bo) = (joined("Ann"), joined("Bo"))
  shop = Shop { id: ann.send(Server.checklists.create("Print orders", max_lines)), ann, bo }
  shop.let_in(shop.bo)
  shop
}

pub fn Shop.let_in(self, person: TestClient) {
  person.send(Server.teams.ask_to_join(@id))
  @ann.send(Server.teams.let_in(@id, @ann.send(Server.teams.roster(@id)).waiting[0].id))
}

pub fn Shop.new_member(self, name: Str) -> TestClient {
  person = joined(name)
  @let_in(person)
  person
}

pub fn Shop.id_of(self, name: Str) -> Text {
  teammates = @ann.send(Server.teams.roster(@id)).teammates
  teammates.first_where(person => person.name == name)?.id else panic("not on the team")
}

// Opens one of the checklist's screens, such as "/team".
pub fn Shop.open(self, person: TestClient, screen: Str = "") -> BrowserTab {
  address: Text = "/checklists/{@id}{screen}"
  person.open_tab(address)
}
