# Eighteen Surprise Speeches

An HTTP service that keeps guests' tributes for a Filipino debut secret, and arranges them into a program.
