// These call the server directly, as anyone could.
import calls { Edit, Seen }
import tasks
import server/scenarios { anonymous }
import ./account { joined, signed_in }
import ./contests
import ./lab { next_set, odd_code, open_contest, recipe, sniff }
import ./main { play }
import ./people { invited }
import ./sets
import ./stages

test "a chemist answers only the set that they were given, and only once" with scenarios {
  play(() => {
    (id, ann) = (open_contest(signed_in("admin")), joined("ann"))
    expect ann.send(Server.runs.answer(id, 1, "112")) fails e and e.message.contains("were given")
    expect next_set(ann, id) == HeldSet { number: 1, codes: ["111", "112", "113"] }
    expect next_set(ann, id).number == 1
    expect ann.send(Server.runs.answer(id, 7, "212")) fails e and e.message.contains("were given")
    expect ann.send(Server.runs.answer(id, 1, "122")) fails e and e.message.contains("three vials")
    expect anonymous().send(Server.runs.answer(id, 1, "112")) fails e and e.kind is :signed_out

    ann.send(Server.runs.answer(id, 1, "111"))
    expect ann.send(Server.runs.answer(id, 1, "112")) fails e
      and e.message.contains("already answered")
    expect ann.send(Server.runs.mine(id)).progress == Progress { misses: 1 }
  })
}

test "of three answers that are sent at once, only one counts" with scenarios {
  play(() => {
    (id, ann) = (open_contest(signed_in("admin"), 2), joined("ann"))
    set = next_set(ann, id)
    simulate(only: [], () => {
      replies =
        tasks.map_index(3, i => ann.post_call(Server.runs.answer(id, set.number, set.codes[i])))
      expect replies.count(reply => reply.status() == 200) == 1
    })

    expect ann.send(Server.runs.mine(id)).trials.size == 1
  })
}

test "chemists who start at once are given different sets" with scenarios {
  play(() => {
    (id, chemists) =
      (open_contest(signed_in("admin"), 3), ["ann", "bo", "cy"].map(name => joined(name)))
    simulate(only: [], () => {
      expect tasks.map_index(3, i => next_set(chemists[i], id).number).sorted() == [1, 2, 3]
    })
  })
}

test "an answer is saved once, even if the server crashes or its disk fails" with scenarios {
  play(() => {
    (id, ann) = (open_contest(signed_in("admin"), 2), joined("ann"))
    set = next_set(ann, id)
    (same_call, answering) =
      (ann.with_header("idempotency-key", "k1"), Server.runs.answer(id, set.number, odd_code(set)))
    _ = simulate(() => same_call.post_call(answering))
    same_call.send(answering)
    run = ann.send(Server.runs.mine(id))
    expect run.trials.size == 1 and run.progress == Progress { has_one_right: true }
  })
}

test "nobody goes on once their run has ended, or the contest has closed" with scenarios {
  play(() => {
    (admin, ann, bo) = (signed_in("admin"), joined("ann"), joined("bo"))
    id = open_contest(admin)
    sniff(ann, id, "---")
    expect ann.send(Server.runs.take_set(id)) fails e and e.message == "Your run has ended."

    set = next_set(bo, id)
    admin.send(Server.stages.close(id))
    expect bo.send(Server.runs.answer(id, set.number, odd_code(set))) fails e
      and e.message == "This contest has closed."
  })
}

test "a set that's been handed out can't be corrected, but can be retired" with scenarios {
  play(() => {
    (admin, ann, first) = (signed_in("admin"), joined("ann"), recipe(1, 1))
    id = open_contest(admin)
    expect next_set(ann, id).number == 1
    expect admin.send(Server.sets.correct(id, 1, Edit.of(first, recipe(1, 9)))) fails e
      and e.message == "Set 1 has been handed out, so it can only be retired."

    admin.send(Server.sets.retire(id, 1, Seen.of(first)))
    expect ann.send(Server.runs.answer(id, 1, "112")) fails e and e.message.contains("retired")
    expect next_set(ann, id).number == 2
  })
}

test "stewards can't compete, and a change of role doesn't get anyone round that" with scenarios {
  play(() => {
    (admin, (sam, sam_id), (ann, ann_id)) =
      (signed_in("admin"), invited("sam", :steward), invited("ann"))
    id = open_contest(sam)
    for steward in [copy sam, copy admin] {
      expect steward.send(Server.runs.take_set(id)) fails e
        and e.message == "Stewards can't compete."
    }

    set = next_set(ann, id)
    admin.send(Server.people.set_role(ann_id, :steward))
    expect ann.send(Server.runs.answer(id, set.number, odd_code(set))) fails e
      and e.kind is :forbidden
    expect ann.send(Server.contests.join_stewards(id)) fails e and e.message.contains("competed")

    admin.send(Server.people.set_role(sam_id, :chemist))
    expect sam.send(Server.runs.take_set(id)) fails e and e.message.contains("stewarded")
    expect sam.send(Server.sets.list(id)) fails e and e.kind is :forbidden
    expect next_set(sam, open_contest(admin, 2)).number == 1
  })
}
