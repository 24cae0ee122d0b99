// Customers share a notice only if their terms are the same, so its wording is true of them all.
import ./letter_names { LetterNames }
import ./migration { Migration }
import ./wording { Terms, is_wording_for, names_every_loss, terms_of }

pub type Notice {
  pub readonly terms: Terms,
  pub readonly wording: Text,
  pub readonly recipients: List<Migration>,
}
  claim every migration in @recipients { is_wording_for(@wording, migration) }
  claim every migration in @recipients { terms_of(migration) == @terms }

pub fn group_notices(
  migrations: [Migration],
  explanation: Str,
  names: LetterNames,
) -> List<Notice> {
  // Everyone gets a notice, only one, and one that has their own terms.
  claim every migration in migrations {
    any notice in result { notice.recipients.has(migration) }
  }

  claim is_permutation(result.flat_map(notice => notice.recipients), migrations)

  claim every later in 0..result.size {
    every earlier in 0..later { result[earlier].terms != result[later].terms }
  }

  claim every notice in result {
    every migration in notice.recipients {
      migrations.has(migration) and terms_of(migration) == notice.terms
    }
  }

  claim every notice in result { notice.wording == notice.terms.wording(explanation, names) }
  claim every notice in result {
    every migration in notice.recipients { names_every_loss(notice.wording, migration, names) }
  }

  var groups = Map<Terms, List<Migration>>()
  for i, migration in migrations {
    invariant every done in migrations[..i] { groups.has(terms_of(done)) }
    invariant every terms, recipients in groups {
      recipients == migrations[..i].filter(other => terms_of(other) == terms)
    }

    groups.get_or_insert(terms_of(migration), []).push(migration)
  }

  var notices = List<Notice>()
  for terms, recipients in groups {
    invariant every other, _ in groups {
      notices.any(notice => notice.terms == other) == not _rest.has(other)
    }

    invariant every notice in notices {
      notice.recipients == migrations.filter(other => terms_of(other) == notice.terms)
    }

    // A group is complete from the moment that it's made.
    invariant every one: Migration {
      notices.flat_map(notice => notice.recipients).count_of(one)
        == if notices.any(notice => notice.terms == terms_of(one)) {
          migrations.count_of(one)
        } else {
          0
        }
    }

    prove recipients == migrations.filter(other => terms_of(other) == terms)
    prove every migration in recipients { terms_of(migration) == terms }
    group = Notice { terms, wording: terms.wording(explanation, names), recipients }

    // Without this step, the second invariant takes the prover a minute.
    prove group.recipients == migrations.filter(other => terms_of(other) == group.terms)
    notices.push(group)
  }

  notices
}
