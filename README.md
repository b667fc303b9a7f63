# Plastic Recovery Certificates

An HTTP service on Postgres for a buyback network. It fills sponsors' orders for recovered plastic only when kiosk purchase slips and a recycler's receipt support the same weight.
