# Guard Tablet Clearance Answers

An HTTP service on Postgres that tells a guard's tablet whether a badge may enter a zone now.
