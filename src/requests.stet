// Changing or canceling a request that's still waiting.
import calls { Seen }
import server/backend { Tx }
import ../share/measures { Amount, Reason }
import ../share/recipes { Order }
import ./access
import ./planning { Choice }
import ./roles { Role }
import ./state { Mixture, Stamp, State }

// Works the pours out afresh from the same bottles, for the same amount or a new one.
export mutation rework(edit db: State, edit tx: Tx, seen: Seen<Order>, total_ml: Amount) {
  spec found = (old db).mixtures.row(seen.value.id)
  claim succeeds
    == (found is some(was)
      and was.status is :waiting
      and was.recipe == seen.value.recipe
      and (was.requested.user_id == old tx.user_id
        or (old tx.role >= Role.manager.rank() and total_ml == was.recipe.total_ml))
      and planning.fits(old db, choice_of(was, total_ml)))
  claim if succeeds {
    found is some(was)
      and db.mixtures.differs_only_at((old db).mixtures, seen.value.id)
      and db.mixtures.row(seen.value.id) is some(saved)
      and planning.is_as_chosen(old db, choice_of(was, total_ml), saved.recipe)
      and saved.status is :waiting
  }

  claim identical(db, State { ..old db, mixtures: db.mixtures })

  id = seen.value.id
  mixture = access.request_to_change(db, tx, id)
  seen.check_unchanged(Order { id, recipe: mixture.recipe })
  if total_ml != mixture.recipe.total_ml { access.permit_new_amount(tx, mixture) }

  recipe = planning.recipe_for(db, choice_of(mixture, total_ml))
  db.mixtures.put(id, Mixture { ..mixture, recipe })
}

fn choice_of(mixture: Mixture, total_ml: Amount) -> Choice {
  claim result.total_ml == total_ml
    and result.stream_id == mixture.stream_id
    and result.span == mixture.span
  claim result.bottle_ids == mixture.recipe.pours.map(pour => pour.bottle_id)

  bottle_ids = mixture.recipe.pours.map(pour => copy pour.bottle_id)
  Choice { stream_id: mixture.stream_id, span: mixture.span, bottle_ids, total_ml }
}

export mutation cancel(edit db: State, edit tx: Tx, seen: Seen<Order>, reason: Reason) {
  claim succeeds
    == ((old db).mixtures.row(seen.value.id) is some(was)
      and was.status is :waiting
      and was.recipe == seen.value.recipe
      and (was.requested.user_id == old tx.user_id or old tx.role >= Role.manager.rank()))
  claim if succeeds {
    db.mixtures.differs_only_at((old db).mixtures, seen.value.id)
      and db.mixtures.row(seen.value.id)?.status is some(:canceled(_, why))
      and why == reason
  }

  claim identical(db, State { ..old db, mixtures: db.mixtures })

  id = seen.value.id
  mixture = access.request_to_change(db, tx, id)
  seen.check_unchanged(Order { id, recipe: mixture.recipe })
  db.mixtures.put(id, Mixture { ..mixture, status: :canceled(Stamp.of(tx), reason) })
}
