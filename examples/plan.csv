name,columns,ordered,command
grades.csv,"student,grade",yes,
a-count,grade,no,grep -cx A
all.csv,,,
