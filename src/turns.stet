// Limits how many reads run at once, since one can take over 100 MB.
