// Negotiates splits. The coordinator offers a cut, and the owner promises not to pass that cut or a
// later one. Only then does the coordinator choose, so an answer that's late can do no harm: until
// a split is confirmed, the owner's attempt is still for the whole range.
part of coordinator

// An offer that its worker hasn't answered.
data Offer { cut: Size, helper: Size }

fn Coordinator.offer_split(edit self, job: Job, id: Size, helper: Size) fails NoSplit {
  proved require @is_measured(helper)

  outlook = @outlook(id)
  if not @tuning.allows_splits { fail NoSplit.turned_off }
  if outlook.is_silent { fail NoSplit.silent }
  if @is_raced(id) { fail NoSplit.racing }

  owner = @attempts[id].worker
  situation = @situation(job, helper)
  if @crew[owner].dead_end?.reason(situation, outlook) is some(reason) { fail reason }
  split = situation.best_split(outlook) catch reason {
    @crew[owner].dead_end = situation.dead_end(outlook)
    fail reason
  }

  @crew[owner].offer = Offer { cut: split.cut, helper }
  @send(owner, :offer(split.cut))
}

fn Coordinator.take_offer(edit self, worker: Size) -> Offer {
  @crew[worker].offer.take() else panic("a worker only answers an offer that it was made")
}

fn Coordinator.hear_refusal(edit self, worker: Size) {
  offer = @take_offer(worker)
  @record(@attempt_of(worker), :split_refused(offer.cut))
}

// The cut may not be the one that was offered, and time has passed, so the split is judged again.
fn Coordinator.hear_promise(edit self, job: Job, worker: Size, progress: Progress, cut: Size) {
  proved require identical(job, @job)

  // Worker.step is proved to promise nothing else, but no proof follows a message on its way.
  if not job.is_cut(cut) or cut <= progress.frame {
    panic("a worker only promises an allowed cut beyond its progress")
  }

  offer = @take_offer(worker)
  id = @attempt_of(worker)
  @crew[worker].waits_at =
    job.price(@tuning.setup, Span { start: @attempts[id].first_frame, end: cut })
  split = @situation(job, offer.helper).split_at(@outlook(id), cut)
  is_sole_racer = @attempts[id].fate is :running and not @is_raced(id)
  if is_sole_racer and @may_help(offer.helper) and split is some(agreed) {
    @confirm_split(job, id, offer, agreed)
  } else {
    @send(worker, :withdraw)
    @record(id, :split_withdrawn(cut))
  }
}

fn Coordinator.confirm_split(edit self, job: Job, id: Size, offer: Offer, split: Split) {
  proved require identical(job, @job) and job.cuts.has(split.cut)
  proved require @is_running(id) and not @is_raced(id)
  proved require not @drain_has_begun(offer.helper) and @is_measured(offer.helper)

  attempt = @attempts[id]
  @send(attempt.worker, :confirm)
  rest = @ledger.split(attempt.piece, split.cut)
  @attempts[id].shorten(job, @tuning.setup, @ledger.pieces[attempt.piece].span)
  helper_attempt = @start(job, offer.helper, rest, :split)
  action = Action.split(helper_attempt, offer.cut, split.prediction)
  @decisions.push(Decision { at: @now, laggard: id, span: attempt.span, action })
}
