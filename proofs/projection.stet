// Lemmas about the arithmetic of shares.
part of projection

proof fn is_quotient(quotient: Int, top: Int, bottom: Int) {
  require top >= 0, bottom > 0, quotient * bottom <= top < (quotient + 1) * bottom

  claim quotient == top / bottom
}
