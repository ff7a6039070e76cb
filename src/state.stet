// What the server saves. Who suggested whom can be read from a key alone, so the tables themselves
// are private, and only this module's parts can touch them.
part access          // who may see what
part changes         // how rows are changed
part addresses       // how a ruling out passes to the next member at an address
part matching        // when suggestions become an introduction
part reminders_owed  // who is owed a reminder, and when
part rules           // what every change has to keep true
part invariants      // what is true of the rows at all times
part replies         // what the claims say that each call has to give
part secrets         // proofs that replies give nothing away to a member
part host_secrets    // the same for a host, and for anyone who isn't in the circle

import calls
import error
import unicode
import server/backend { Now, Staff, User }
import server/members
import server/saved_state { Tx }
import server/store
import ../share/names { Name, check_new_name, likeness }
import ./account
import ./age
import ./browsing
import ./choice { Choice, ChoiceIndexes, ChoiceKey }
import ./exclusion { Exclusion, ExclusionKey, Exclusions }
import ./introduction { Answer, Introduction, IntroductionIndexes, Offer, Side, stage_for }
import ./introductions
import ./matchmakers
import ./my_profile
import ./news
import ./people
import ./person { Named, Person, PersonIndexes, Standing }
import ./photos
import ./profile { Card, Details, Photo, Profile }
import ./reminder_mail
import ./roles { Role }
import ./ruling_out
import ./suggesting
import ./suggestion {
  Couple, Reason, Suggestion, SuggestionIndexes, SuggestionKey, couple_of, key_of, other_of,
}

pub type State {
  // By account id.
  people: store.Table<Text, Person, store.InMemory, PersonIndexes> = store.Table(),

  profiles: store.Table<Text, Profile> = store.Table(),  // by account id

  choices: store.Table<ChoiceKey, Choice, store.InMemory, ChoiceIndexes> = store.Table(),

  exclusions: Exclusions = store.Table(),

  // For each address that has had an invitation withdrawn, the account that lists know it by.
  // That's the last member there, if there has been one. By `address_key` (addresses.stet).
  listed_as: store.Table<Text, Text> = store.Table(),

  suggestions: store.Table<SuggestionKey, Suggestion, store.InMemory, SuggestionIndexes> =
    store.Table(),

  introductions: store.Table<Couple, Introduction, store.InMemory, IntroductionIndexes> =
    store.Table(),

  // By who caused the mail, and then who was sent it.
  last_mailed: store.Table<(Text, Text), Moment> = store.Table(),

  // When a reminder went, or may have. By who was reminded, and then whom they were introduced to.
  reminded: store.Table<(Text, Text), Moment> = store.Table(),
}

pub State is store.Tables

pub const database = saved_state.Database<State>.new()

// People sign in with an email address that they've shown is theirs. Their session is in a cookie.
pub const store_options: saved_state.Options = saved_state.Options {
  members: members.Options {
    token_transport: :cookie,
    names: :confirmed_emails,
    top_role: Role.host.rank(),  // so that a host who leaves can be removed by another
  },
}

pub State is saved_state.Stored {
  keeps_members = true
  keeps_jobs = true
  keeps_files = true
  staff_role = Role.host.rank()

  // This runs after every change, and nothing is saved if a rule is broken. Each `proved require`
  // also has `stet prove` show that no mutation can break its rule.
  fn rules(before: State, after: State, edit tx: Tx) {
    // A new table won't compile until it's listed here, which is a reminder to give it a rule.
    State {
      people: _,
      profiles: _,
      choices: _,
      exclusions: _,
      listed_as: _,
      suggestions: _,
      introductions: _,
      last_mailed: _,
      reminded: _,
    } = after

    kept_standings = tx.keeps_rule(
      "only a host lets someone in or removes them",
      only_hosts_set_standings(before, after, tx),
    )
    proved require kept_standings

    kept_hosts = tx.keeps_rule("a host never becomes a member", hosts_stay_hosts(before, after))
    proved require kept_hosts

    kept_profiles = tx.keeps_rule(
      "only a member has a profile, and only they can change it",
      only_own_profile(before, after, tx),
    )
    proved require kept_profiles

    kept_adults = tx.keeps_rule("nobody under 18 has a profile", only_adults(before, after, tx))
    proved require kept_adults

    kept_choices = tx.keeps_rule(
      "only a single chooses their matchmakers",
      only_singles_choose(before, after, tx),
    )
    proved require kept_choices

    kept_lists = tx.keeps_rule(
      "a list changes only as its owner adds a member or lifts one, or as an entry follows its address",
      only_owner_or_address_changes_a_list(before, after, tx),
    )
    proved require kept_lists

    kept_authors =
      tx.keeps_rule("only its author changes a suggestion", only_own_suggestions(before, after, tx))
    proved require kept_authors

    kept_suggestions = tx.keeps_rule(
      "only a matchmaker of one of them suggests a couple",
      only_matchmakers_suggest(before, after),
    )
    proved require kept_suggestions

    kept_sides = tx.keeps_rule(
      "a suggestion is for just those who had chosen its author when it was made",
      only_for_who_had_chosen(before, after),
    )
    proved require kept_sides

    kept_two_friends = tx.keeps_rule(
      "an introduction takes two matchmakers, one chosen by each single",
      two_friends_thought_so(before, after),
    )
    proved require kept_two_friends

    kept_willing = tx.keeps_rule(
      "nobody is introduced to someone whom they won't meet",
      only_the_willing_meet(before, after, tx),
    )
    proved require kept_willing

    kept_once = tx.keeps_rule("no couple is offered twice", offered_only_once(before, after))
    proved require kept_once

    kept_open = tx.keeps_rule(
      "only its singles or a removal end an introduction, and that's for good",
      only_the_couple_mark_an_end(before, after, tx),
    )
    proved require kept_open

    kept_answers = tx.keeps_rule(
      "only a single gives their answer, and it never changes",
      only_own_answer(before, after, tx),
    )
    proved require kept_answers

    kept_reminders = tx.keeps_rule(
      "a reminder is of an open introduction that's gone unanswered for a week, and isn't repeated",
      only_the_silent_are_reminded(before, after, tx),
    )
    proved require kept_reminders

    // These are only proved, since checking them would mean searching again at every save.
    if not tx.skips_proof {
      proved require leaves_no_entry_behind(before, after)
      proved require nothing_reopens(before, after)
      proved require nobody_else_ends_one(before, after, tx.user_id)
      proved require if before.is_valid() { keeps_nobody_else_waiting(before, after, tx.now) }
    }
  }

  // These are true of the rows themselves, so a start also checks those that another release saved.
  fn invariants(before: State, after: State, edit checks: saved_state.Checks) {
    are_admitted = only_admitted_take_part(before, after)
    kept_admitted = checks.keeps_rule(
      "every single and matchmaker has been let in, and none is a host",
      are_admitted,
    )
    proved require kept_admitted

    are_singles = only_singles_have_matchmakers(before, after)
    kept_singles = checks.keeps_rule("only a single has matchmakers", are_singles)
    proved require kept_singles

    are_in_order = couples_are_in_order(before, after)
    kept_order = checks.keeps_rule("a couple is only saved one way round", are_in_order)
    proved require kept_order

    are_cut_off = ruling_out_cuts_ties(before, after)
    kept_apart = checks.keeps_rule(
      "nobody has a matchmaker or an open introduction that they've ruled out",
      are_cut_off,
    )
    proved require kept_apart

    // A start's proof needs to be told what the guards have shown.
    prove if checks.have_passed() {
      are_admitted and are_singles and are_in_order and are_cut_off
    }

    proved require if before.is_valid() and checks.have_passed() { after.is_valid() }
  }
}
