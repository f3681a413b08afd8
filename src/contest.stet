// Keeps the smallest body that the search for a tolerance has found so far.
import ./archive { EncodedBody }
import ./correcting
import ./corrections { Draft }
import ./scaling { Scaling }
import ./survey { Survey }

pub type Contest {
  survey: read Survey,
  pub readonly size: Int,  // What a body has to be smaller than, to become the best.
  pub readonly best: EncodedBody? = none,
  pub readonly winner: Scaling = :linear,  // The best one's scaling.
  size_that_noise_left: Int? = none,       // What `size` was, when fitting the noise last failed.
}

pub fn Contest.new(survey: Survey) -> Contest { Contest { survey, size: survey.plain_size } }

// Notes that a train which fitted the noise didn't beat the best.
pub fn Contest.give_up_on_noise(edit self) { @size_that_noise_left = @size }

// Whether slow work is unlikely to pay. That's so once the plain table has been halved. So it is
// once the noise has been given up on, since it's there in any scaling, unless something has then
// saved a tenth.
pub fn Contest.is_settled(self) -> Bool {
  2 * @size < @survey.plain_size or (@size_that_noise_left is some(size) and 10 * @size > 9 * size)
}

// How a base did. A flawless one needs no corrections, so a finer one can't do better.
pub type Outcome = flawless | better | worse

// Corrects the base from each of the blanks in turn, until it meets the limit.
pub fn Contest.consider(
  edit self,
  take base: EncodedBody,
  blanks: [Draft],
  signs: [u8],
) -> Outcome {
  room = @size - base.bytes.size - signs.size
  for blank in blanks {
    (draft, measured) =
      correcting.correct(base, blank, room, @survey.original, @survey.summary.norm) else break
    if measured.relative <= @survey.max_relative { return @keep_if_smaller(base, draft, signs) }
  }

  :worse
}

fn Contest.keep_if_smaller(
  edit self,
  take base: EncodedBody,
  take draft: Draft,
  signs: [u8],
) -> Outcome {
  (is_flawless, scaled_by) = (draft.size() == 0, draft.scaling)
  body = if draft.is_empty() {
    base
  } else {
    EncodedBody {
      method: :corrected,
      bytes: concat([draft.finish(signs), [base.method.tag], base.bytes]),
    }
  }

  if body.bytes.size >= @size { return :worse }
  (@size, @best, @winner) = (body.bytes.size, body, scaled_by)
  if is_flawless { :flawless } else { :better }
}
