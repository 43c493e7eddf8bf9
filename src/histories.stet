// Gets one link's history, by asking the API for the days that the store lacks.
import ./api
import ./batches { Batch, Span }
import ./connection { Connection, Failure }
import ./fades { History }
import ./store { Store }

// `kept` is what the store has of the link. With no connection, that has to be the whole span.
pub fn complete(
  edit connection: Connection?,
  store: read Store?,
  id: Str,
  span: Span,
  take kept: List<Batch>,
) -> History {
  // **A history with a failed page is never used.**
  claim if succeeds { Connection.get never failed }

  // **Only what's lacking is asked for,** and nothing more after a query has failed.
  claim before api.levels(_, asked, gap) {
    asked == id and batches.gaps(old kept, span).has(gap) and api.levels never failed
  }

  // **The history is the one that a single query for the whole span would give,** if all that was
  // kept or fetched came from the same readings.
  claim every readings: List<api.Reading> {
    if succeeds
        and (every batch in old kept { api.is_batch_of(batch, readings) })
        and (every api.levels returned batch { api.is_batch_of(batch, readings) }) {
      api.are_samples_of(result.samples, readings, span)
        and api.are_nulls_of(result.nulls, readings, span)
    }
  }

  gaps = batches.gaps(kept, span)
  var known = kept
  for gap in gaps {
    edit nms = connection else {
      lacking = gaps.sum(days => days.days())
      fail Failure.unusable("the store lacks {lacking} of {span.days()} days")
    }

    known.push(api.levels(edit nms, id, gap))
    if store is some(open) and gap.start < open.settled { open.keep_levels(id, known) }
  }

  batches.history(known, span) else fail Failure.unusable("it has no readings in this span")
}
