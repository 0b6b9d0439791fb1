// The rows that the server saves.
import ../share/values { FoodName, KeepsDays }

// A retired food takes no new deliveries, and still dates the containers that it's in.
pub data Food { name: FoodName, keeps_days: KeepsDays, is_retired: Bool = false }
