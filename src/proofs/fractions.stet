// Lemmas about fractions.
part of fractions
