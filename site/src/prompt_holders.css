.holder-count { flex: none; white-space: nowrap }
