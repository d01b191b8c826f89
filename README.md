# primepowers
Positive numbers stored as exponents of primes, so that huge factorials, binomials, ratios and roots
multiply and cancel exactly without being expanded.
