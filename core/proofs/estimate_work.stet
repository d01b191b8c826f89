// Why an estimate keeps to the work that it's charged.

part of estimate

pub spec fn Radicals.work(self, bits: Size) -> Int { work_of(@top, bits) + work_of(@bottom, bits) }

spec fn work_of(radicals: [Radical], bits: Size) -> Int {
  claim result >= 0

  last = radicals.last() else return 0
  products = 1 + sides.power_steps(last.terms, 0) + root.products_for(last.degree, bits)
  work_of(radicals[..radicals.size - 1], bits)
    + products * product_work(bits)
    + last.terms.size * prime_work(bits)
}
