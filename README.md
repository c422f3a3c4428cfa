# Calibration Chain Register

An HTTP service on Postgres that traces a lens factory's gauges back to reference standards. It's being built from SPEC.md.
