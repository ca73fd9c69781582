# Cheaper Ways Across Nairobi

Finds minibus journeys that trade fare, time and changes. SPEC.md describes it, and NOTES.md lists its rules.
