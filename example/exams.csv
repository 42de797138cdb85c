exam,minutes
Calculus,180
Physics,120
History,120
Latin,90
Music,90
