// A fifth more than usual isn't yet extra. These three forms differ only in how they round. The
// claims spell the fifth out for themselves, as `5 *` against `6 *`, so that they check this code.
import /src/demand { Amount }

// It rounds down. Comparing a whole amount with it is still exact, since
// `amount > with_leeway(usual)` just when `5 * amount > 6 * usual`. Subtracting it isn't: 9
// launches allow 10, and not 10.8.
pub fn with_leeway(usual: Amount) -> Amount { usual * 6 / 5 }

// How far the amount is beyond the usual and its leeway. It's in fifths, so nothing is rounded.
pub fn fifths_beyond_leeway(amount: Amount, usual: Amount) -> i128 { 5 * amount - 6 * usual }

// For rates and ratios, which aren't whole. It's rounded as any float is, so a tie can go either
// way.
pub fn float_with_leeway(usual: F64) -> F64 { 1.2 * usual }

expect with_leeway(9) == 10
expect fifths_beyond_leeway(11, 9) == 1
