// Planning a mixture, and requesting it.
import calls
import server/backend { Tx, User }
import ../share/measures { Amount, Purpose }
import ../share/months
import ../share/periods { Span }
import ../share/recipes { Pour, Recipe }
import ../share/shelved { ShelfBottle, can_make }
import ./access
import ./roles { Role }
import ./rules
import ./shelf
import ./state { Bottle, Mixture, Stamp, State }

// `bottles` are those that may go in the mixture, and `wanted` has the pours of the stream's
// waiting requests.
pub data Choices { stream_name: Text, span: Span?, bottles: List<ShelfBottle>, wanted: List<Pour> }

// There are no bottles until a plan has its dates.
export query choices(_user: User, db: State, stream_id: Text, span: Span?) -> Choices {
  claim if succeeds and span is some(chosen) { result.bottles == on_offer(db, stream_id, chosen) }

  waiting = db.mixtures.all_with_key(it => it.waiting, stream_id).values()
  Choices {
    stream_name: access.stream(db, stream_id).name,
    span,
    bottles: if span is some(chosen) { on_offer(db, stream_id, chosen) } else { [] },
    wanted: waiting.flat_map(mixture => copy mixture.recipe.pours),
  }
}

fn on_offer(db: State, stream_id: Text, span: Span) -> List<ShelfBottle> {
  shelf.bottles_of(db, stream_id).filter_map(bottle => shelf.offered(db, stream_id, span, bottle))
}

pub data Choice { stream_id: Text, span: Span, bottle_ids: List<Text>, total_ml: Amount }

// Returns the new mixture's id. The pours are worked out here, and never taken from the page.
export mutation request(edit db: State, edit tx: Tx, choice: Choice, purpose: Purpose) -> Text {
  spec may_request = old tx.role < Role.field_staff.rank() or old tx.role >= Role.manager.rank()
  claim succeeds
    == (may_request and (old db).streams.row(choice.stream_id) is not none and fits(old db, choice))
  claim if succeeds {
    (old db).mixtures.row(result) is none
      and db.mixtures.differs_only_at((old db).mixtures, result)
      and db.mixtures.row(result) is some(saved)
      and is_as_chosen(old db, choice, saved.recipe)
      and saved.stream_id == choice.stream_id
      and saved.span == choice.span
      and saved.purpose == purpose
      and saved.status is :waiting
  }

  claim identical(db, State { ..old db, mixtures: db.mixtures })

  access.permit(tx, :request_mixtures)
  _ = access.stream(db, choice.stream_id)
  mixture = Mixture {
    stream_id: choice.stream_id,
    span: choice.span,
    purpose,
    recipe: recipe_for(db, choice),
    requested: Stamp.of(tx),
  }

  id = tx.new_id()
  db.mixtures.insert(id, mixture)
  id
}

pub fn recipe_for(db: State, choice: Choice) -> Recipe {
  claim succeeds == fits(db, choice)
  claim if succeeds { is_as_chosen(db, choice, result) }

  // An id that's repeated, or isn't on offer, finds no bottle of its own.
  chosen = chosen_bottles(db, choice)
  if chosen.size < choice.bottle_ids.size {
    proof if names_its_bottles(db, choice) {
      pigeonhole(choice.bottle_ids, id => id, chosen.map(bottle => bottle.id))
    }

    fail calls.invalid(match choice.span {
      :month(_) => "One of those bottles isn't on this month's shelf. It may have been moved or removed, or given another date."
      :dates(_) => "One of those bottles isn't on this stream's shelf with a day inside these dates. It may have been moved or removed, or its days may have changed."
    })
  }

  recipe = recipes.work_out(chosen, choice.total_ml)
    else fail calls.invalid(recipes.why_not(chosen, choice.total_ml))
  proof pigeonhole(chosen, bottle => bottle.id, choice.bottle_ids)
  prove every i, pour in recipe.pours {
    rules.counts_rightly(db.bottles, choice.stream_id, choice.span, pour)
  } by {
    prove is_on_offer(db, choice, chosen[i].id)
    prove db.bottles.row(chosen[i].id) is some(bottle)
      and bottle.sample.collected_on == pour.collected_on
      and bottle.sample.flow == pour.flow
      and pour.portion == portion_for(db, choice, bottle)
  }

  recipe
}

// The bottles that a choice names, as they stand now. It leaves out any that can't be chosen.
fn chosen_bottles(db: State, choice: Choice) -> List<ShelfBottle> {
  claim every chosen in result {
    choice.bottle_ids.has(chosen.id)
      and is_on_offer(db, choice, chosen.id)
      and db.bottles.row(chosen.id) is some(bottle)
      and shelf.shows(chosen, chosen.id, bottle)
      and chosen.portion == portion_for(db, choice, bottle)
  }

  claim every id in choice.bottle_ids {
    if is_on_offer(db, choice, id) {
      any chosen in result { chosen.id == id }
    }
  }

  on_offer(db, choice.stream_id, choice.span).filter(bottle => choice.bottle_ids.has(bottle.id))
}

// ## What the claims mean

spec fn is_on_offer(db: State, choice: Choice, id: Str) -> Bool {
  db.bottles.row(id) is some(bottle)
    and bottle.stream_id == choice.stream_id
    and match choice.span {
      :month(month) => months.is_near(month, bottle.sample.collected_on)
      :dates(dates) => periods.overlap(
        dates,
        shelf.days_of(db.bottles, choice.stream_id, bottle.sample.collected_on),
      )
    }
}

spec fn portion_for(db: State, choice: Choice, bottle: Bottle) -> periods.Portion? {
  :dates(dates) = choice.span else return none
  days = shelf.days_of(db.bottles, choice.stream_id, bottle.sample.collected_on)
  periods.portion(dates, days, bottle.sample.flow)
}

spec fn names_its_bottles(db: State, choice: Choice) -> Bool {
  choice.bottle_ids.all_distinct(id => id)
    and every id in choice.bottle_ids { is_on_offer(db, choice, id) }
}

// It names bottles that are on offer for its stream and span, each once, and they can give its
// amount.
pub spec fn fits(db: State, choice: Choice) -> Bool {
  names_its_bottles(db, choice) and can_make(chosen_bottles(db, choice), choice.total_ml)
}

// The recipe takes just the amount that was chosen, from just the bottles that were chosen. Its
// pours are those that the planner shows for them.
pub spec fn is_as_chosen(db: State, choice: Choice, recipe: Recipe) -> Bool {
  chosen = chosen_bottles(db, choice)
  recipe.total_ml == choice.total_ml
    and recipe.pours.sum(pour => pour.ml) == choice.total_ml
    and every pour in recipe.pours { choice.bottle_ids.has(pour.bottle_id) }
    and every id in choice.bottle_ids {
      any pour in recipe.pours { pour.bottle_id == id }
    }
    and every pour in recipe.pours {
      rules.counts_rightly(db.bottles, choice.stream_id, choice.span, pour)
    }
    and recipes.are_pours_of(chosen, choice.total_ml, recipe.pours)
    and recipes.keeps_reserves(chosen, recipe.pours)
    and recipe.pours == recipes.pours_for(chosen, choice.total_ml)
}
