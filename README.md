# Coin Die Study Intake

An HTTP service that merges researchers' judgments about which ancient coins share a die.
