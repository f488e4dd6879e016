# Survey Benchmark Corrections

A surveyor's register of benchmarks and building elevation reports, as an HTTP service on Postgres.
