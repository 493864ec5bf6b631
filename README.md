# writeback
Hides the secrets in a JSON record, and puts them back in the right places when an edited copy returns.
