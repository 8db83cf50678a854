# Call Sheet Dispatcher

An HTTP service that stores each shoot day's breakdown. SPEC.md says what it's to become.
