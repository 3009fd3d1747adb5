// The people whom most scenes start with.
import server/scenarios { TestClient }
import ./account { signed_in }
import ./people { invited }
import ./requests { add_company }

// Olga is in the office, Ann works for Acme, and Bo for Bolt. `acme` and `bolt` are their ids.
pub data Crew { office: TestClient, ann: TestClient, bo: TestClient, acme: Text, bolt: Text }

pub fn Crew.new() -> Crew {
  admin = signed_in("admin")
  (acme, bolt) = (add_company(admin, "Acme", "Roofing"), add_company(admin, "Bolt", "Electrical"))
  Crew {
    office: invited("olga", :staff).0,
    ann: invited("ann", :member, acme).0,
    bo: invited("bo", :member, bolt).0,
    acme,
    bolt,
  }
}
