// Who may see and do what. Queries and mutations ask here, and don't test the user themselves.
