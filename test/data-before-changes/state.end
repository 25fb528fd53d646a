
4025670019 9966 24 2 5030
