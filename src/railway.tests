// The railway that the scenes share. A scene starts at noon in Kenya, on Monday 1 March 2027.
import server/scenarios { TestClient }
import ../share/rail_time { date }
import ../share/refunds { usual_scale }
import ./people { invited }
import ./rates

pub fn controller(name: Str = "otieno") -> TestClient { invited(name, :controller).0 }
pub fn clerk(name: Str = "wanjiru") -> TestClient { invited(name, :clerk).0 }

// From the start of 2027, 30 minutes earn 25%, an hour 50% and two hours 100%.
pub fn set_usual_rates(staff: TestClient) {
  staff.send(Server.rates.add(usual_scale(), date("2027-01-01")))
}
