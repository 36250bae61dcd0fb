// Lemmas about paths, and the words that their helpers' claims use.
part of credit

spec fn is_true_share(share: Share, credits: [Credit]) -> Bool {
  (any credit in credits { credit.position == share.position }) and every name: Skill {
    if is_name_for(share.skill, name, share.former_names) {
      any credit in credits { credit.position == share.position and credit.name == name }
    }
  }
}

spec fn has_share(shares: [Share], skill: Skill, name: Skill) -> Bool {
  any share in shares {
    share.skill == skill and is_name_for(skill, name, share.former_names)
  }
}

spec fn are_shares(shares: [Share], skills: [Skill], credits: Map<Skill, Credits>) -> Bool {
  (every share in shares {
    skills.has(share.skill)
      and credits.get(share.skill) is some(listed)
      and is_true_share(share, listed)
  })
    and every skill in skills {
      if credits.get(skill) is some(listed) {
        every credit in listed { has_share(shares, skill, credit.name) }
      }
    }
}

spec fn is_source_at(position: Int, source: Source, shares: [Share], work: [Work]) -> Bool {
  0 <= position < work.size
    and source.lesson.edition == work[position].edition
    and source.lesson.title == work[position].title
    and source.lesson.done_at == work[position].done_at
    and not source.skills.is_empty()
    and every skill in source.skills {
      any share in shares {
        share.skill == skill
          and share.position == position
          and share.former_names == source.former_names
      }
    }
}

spec fn are_sources(sources: [Source], shares: [Share], work: [Work]) -> Bool {
  (every source in sources {
    any position in 0..work.size { is_source_at(position, source, shares, work) }
  })
    and every share in shares {
      any source in sources {
        source.skills.has(share.skill) and source.former_names == share.former_names
      }
    }
}

proof fn shares_explain(
  shown: Step,
  shares: [Share],
  credits: Map<Skill, Credits>,
  editions: [Edition],
  work: [Work],
) {
  require every skill: Skill { is_credited(credits.get(skill), skill, editions, work) }
  require are_shares(shares, shown.lesson.skills, credits), are_sources(shown.sources, shares, work)
  require every skill: Skill {
    shown.missing.has(skill) == (shown.lesson.skills.has(skill) and not credits.has(skill))
  }

  claim is_explained(shown, editions, work)
}

// An edition's note and date don't affect a path.
pub proof fn paths_come_alike(editions: [Edition], others: [Edition], work: [Work]) {
  require not editions.is_empty(), coverage.change_alike(editions, others)
  require editions[editions.size - 1].lessons == others[others.size - 1].lessons
  require path(editions, work) returns _, path(others, work) returns _
  claim path(editions, work) == path(others, work)

  coverage.more_work_loses_nothing(editions, work, others, work)
  coverage.more_work_loses_nothing(others, work, editions, work)
  coverage.credits_come_alike(editions, others, work)
  prove statuses(editions, work) == statuses(others, work)
}
