// One caller's appliance. Other modules can't write a case's fields, and every method that changes
// the answers works the outcome out again from all of them.
import server/store
import ./answers { Answer }
import ./catalog { Catalog }
import ./refusal { Refusal }
import ./verdict { Outcome, assess }

const max_answers = 100

pub type Case { pub readonly said: List<Answer>, pub readonly outcome: Outcome }

pub Case is store.Row

pub fn Case.new(records: Catalog, take first: Answer) -> Case {
  claim result.said == [first] and result.outcome == assess(records, result.said)

  said: List<Answer> = [first]
  Case { outcome: assess(records, said), said }
}

pub fn Case.add(edit self, records: Catalog, take answer: Answer) {
  claim succeeds == (old @said.size < max_answers)
  claim if succeeds {
    @said == old @said + [answer] and @outcome == assess(records, @said)
  }

  if @said.size >= max_answers { fail Refusal.too_many }
  @said.push(answer)
  @reassess(records)
}

// The outcome is then just what it would be if this had been the answer all along.
pub fn Case.correct(edit self, records: Catalog, index: Size, take answer: Answer) {
  require index < @said.size

  claim @said == (old @said).with_item_at(index, answer) and @outcome == assess(records, @said)

  @said[index] = answer
  @reassess(records)
}

// The catalog may have changed since the case was saved.
pub fn Case.reassess(edit self, records: Catalog) {
  claim @said == old @said and @outcome == assess(records, @said)

  @outcome = assess(records, @said)
}
