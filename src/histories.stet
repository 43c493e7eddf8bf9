// Gets one link's history, by asking the API for the days that the store lacks.
import ./api
import ./batches { Batch, Span }
import ./connection { Connection, Failure }
import ./fades { History, Sample }
import ./store { Store }

// `kept` is what the store has of the link. With no connection, that has to be the whole span.
pub fn complete(
  edit connection: Connection?,
  store: read Store?,
  id: Str,
  span: Span,
  take kept: List<Batch>,
) -> History {
  // **A history with a failed page is never used.**
  claim if succeeds { Connection.get never failed }

  // **Only what's lacking is asked for,** and nothing more after a query has failed.
  claim before api.levels(_, asked, gap) {
    asked == id and batches.gaps(old kept, span).has(gap) and api.levels never failed
  }

  // **Nothing is kept under a link's id but its own whole queries.**
  claim before Store.keep_levels(_, name, known) {
    name == id
      and (last api.levels returned fetched and known.has(fetched))
      and every batch in known {
        (old kept).has(batch) or any api.levels returned earlier { earlier == batch }
      }
  }

  // **Offline, a link that lacks a day is refused.**
  claim if succeeds and old connection is none { batches.cover(old kept, span) }

  // **The history is the one that a single query for the whole span would give,** if all that was
  // kept or fetched came from the same readings.
  claim every readings: List<api.Reading> {
    if succeeds
        and (every batch in old kept { api.is_batch_of(batch, readings) })
        and (every api.levels returned batch { api.is_batch_of(batch, readings) }) {
      api.are_samples_of(result.samples, readings, span)
        and api.are_nulls_of(result.nulls, readings, span)
    }
  }

  claim if succeeds { span.has_all_of(result) }

  // **The connection keeps its limit.**
  claim connection?.pacer.limit == (old connection)?.pacer.limit
  claim before Connection.send(sender, _) { (old connection)?.pacer.limit == sender.pacer.limit }

  gaps = batches.gaps(kept, span)
  var known = kept
  for done, gap in gaps {
    invariant connection?.pacer.limit == (old connection)?.pacer.limit
    invariant done == 0 or old connection is not none
    invariant every batch in known {
      (old kept).has(batch) or any api.levels returned earlier { earlier == batch }
    }

    invariant every at: Moment {
      if batches.have(old kept, at) or any filled in gaps[..done] { filled.has(at) } {
        batches.have(known, at)
      }
    }

    invariant every readings: List<api.Reading> {
      if (every batch in old kept { api.is_batch_of(batch, readings) })
          and (every api.levels returned batch { api.is_batch_of(batch, readings) }) {
        every batch in known { api.is_batch_of(batch, readings) }
      }
    }

    edit open_connection = connection else {
      lacking = gaps.sum(days => days.days())
      fail Failure.unusable("the store lacks {lacking} of {span.days()} days")
    }

    known.push(api.levels(edit open_connection, id, gap))
    if store is some(open_store) and gap.start < open_store.settled {
      open_store.keep_levels(id, known)
    }
  }

  join(known, span)
}

fn join(known: [Batch], span: Span) -> History {
  proved require batches.cover(known, span)
  claim if succeeds { span.has_all_of(result) }
  claim every readings: List<api.Reading> {
    if succeeds and every batch in known { api.is_batch_of(batch, readings) } {
      api.are_samples_of(result.samples, readings, span)
        and api.are_nulls_of(result.nulls, readings, span)
    }
  }

  // It's only refused if it has no readings.
  claim every readings: List<api.Reading> {
    if every batch in known { api.is_batch_of(batch, readings) } {
      fails == every reading in readings { not reading.counts_in(span) }
    }
  }

  prove every readings: List<api.Reading> {
    if every batch in known { api.is_batch_of(batch, readings) } {
      every reading in readings {
        if reading.counts_in(span) { is_among(reading, known, span) }
      }
    }
  } by {
    no_reading_is_lost(known, span, readings)
  }

  batches.history(known, span) else fail Failure.unusable("it has no readings in this span")
}

spec fn is_among(reading: api.Reading, known: [Batch], span: Span) -> Bool {
  reading.level() is some(level) and any sample: Sample {
    batches.has_sample(known, span, sample) and sample.at == reading.at and sample.level <= level
  }
}

proof fn no_reading_is_lost(known: [Batch], span: Span, readings: [api.Reading]) {
  require batches.cover(known, span), every batch in known { api.is_batch_of(batch, readings) }
  claim every reading in readings {
    if reading.counts_in(span) { is_among(reading, known, span) }
  } by {
    if known.first_where(batch => batch.span.has(reading.at)) is some(batch) {
      prove every sample in batch.samples {
        if sample.at == reading.at { batches.has_sample(known, span, sample) }
      }
    }
  }
}

// **What's kept of a query is what a query for just those days would have given.**
pub proof fn settled_part_is_whole(batch: Batch, end: Moment, readings: [api.Reading]) {
  require api.is_batch_of(batch, readings)
  claim if batch.before(end) is some(part) { api.is_batch_of(part, readings) }
}
