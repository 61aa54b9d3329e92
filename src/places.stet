// Turns an order into what's shown to people: a position and a name for each candidate.
import json { Json }
import server/db { Tx }
import ./access { Candidate }

pub data Place { position: Int, candidate_id: Int, name: Text }
pub Place is Json

// The places are those of just this order, numbered from 1.
pub spec fn shows(places: [Place], order: [Int]) -> Bool {
  places.size == order.size and every i in 0..order.size {
    places[i].position == i + 1 and places[i].candidate_id == order[i]
  }
}

// A published version passes its `last_correction`, to have the names that it was published with.
// With none, they're the present names.
pub fn of(edit tx: Tx, order: [Int], last_correction: Int?) -> List<Place> {
  claim if succeeds { shows(result, order) }

  found = tx.all<Candidate>("""
    select id, name from {access.candidates_on_ballot(order, last_correction)} candidate
    """)
  numbered(order, Map.of(found, candidate => (candidate.id, candidate.name)))
}

fn numbered(order: [Int], names: Map<Int, Text>) -> List<Place> {
  // The positions are exactly 1 to n, and each has its own candidate's id and name.
  claim result.size == order.size
  claim every i in 0..order.size {
    result[i].position == i + 1
      and result[i].candidate_id == order[i]
      and names.get(order[i]) == some(result[i].name)
  }

  List.filled_by(order.size, i => {
    name = names.get(order[i]) else panic("a candidate on a ballot is never deleted")
    Place { position: i + 1, candidate_id: order[i], name }
  })
}
