# Permit Dependency Clerk

An HTTP service that takes building plans through a city's reviews, as SPEC.md describes.
