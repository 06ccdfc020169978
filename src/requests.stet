// Changing or canceling a request that's still waiting.
import calls { Seen }
import server/backend { Tx }
import ../share/measures { Amount, Reason }
import ../share/recipes { Order }
import ./access
import ./planning { Choice }
import ./state { Mixture, Stamp, State }

// Works the pours out afresh from the same bottles, for the same amount or a new one.
export mutation rework(edit db: State, edit tx: Tx, seen: Seen<Order>, total_ml: Amount) {
  id = seen.value.id
  mixture = access.request_to_change(db, tx, id)
  seen.check_unchanged(Order { id, recipe: mixture.recipe })
  if total_ml != mixture.recipe.total_ml { access.permit_new_amount(tx, mixture) }

  bottle_ids = mixture.recipe.pours.map(pour => copy pour.bottle_id)
  choice = Choice { stream_id: mixture.stream_id, month: mixture.month, bottle_ids, total_ml }
  db.mixtures.put(id, Mixture { ..mixture, recipe: planning.recipe_for(db, choice) })
}

export mutation cancel(edit db: State, edit tx: Tx, seen: Seen<Order>, reason: Reason) {
  id = seen.value.id
  mixture = access.request_to_change(db, tx, id)
  seen.check_unchanged(Order { id, recipe: mixture.recipe })
  db.mixtures.put(id, Mixture { ..mixture, status: :canceled(Stamp.of(tx), reason) })
}
