expect p_clause(0.0159099, 0.95) == "p = 0.0159"
expect p_clause(0.049996, 0.95) == "p = 0.049996"
expect p_clause(0.0, 0.95) == "p < 1e-100"

expect percent_text(1.0 - 0.07) == "93%"
expect equivalence_clause(0.0363, 0.95, false) == "p = 0.0363 (equivalence needs under 0.025)"
