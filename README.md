# Booking commission statement check

An HTTP service that compares a booking agency's monthly commission statement with a guesthouse's
register, night by night, and drafts the disputes.
