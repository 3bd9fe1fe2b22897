// What the family remembers of each household.
import json { Json }
import sql { Row }
import server/db { Tx }
import ./access
import ./matching/turns { Standing, Turns }

pub data Household { id: Int, name: Text }
pub Household is Json
Household is Row

pub fn load(edit tx: Tx) -> Map<Int, Household> {
  Map.of(tx.all<Household>("select id, name from {access.names()} n"), each => (each.id, copy each))
}

pub fn turns(households: Map<Int, Household>) -> Turns {
  Turns(Map.of_pairs(households.map((id, _) => (id, Standing {}))))
}
