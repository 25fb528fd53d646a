
277144196 14927 43 2 4741
