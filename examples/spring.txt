Spring 2027

Tue 2027-03-02  Giselle (premiere, prestige 10)
  Giselle   Emi Sato        understudy Ana Ruiz, with Ben Okafor
  Albrecht  Félix Marchand  understudy Ben Okafor, with Emi Sato

Sat 2027-03-06  Giselle (matinee, prestige 1)
  Giselle   Ana Ruiz    understudy Emi Sato, with Ben Okafor
  Albrecht  Ben Okafor  understudy Félix Marchand, with Emi Sato

Sat 2027-03-06  Giselle (broadcast, prestige 6)
  Giselle   Cora Lindqvist  understudy Emi Sato, with Félix Marchand
  Albrecht  Dev Rao         understudy Félix Marchand, with Emi Sato

Fri 2027-03-12  Manon (premiere, prestige 12)
  Manon       Ana Ruiz  understudy Emi Sato, with Félix Marchand
  Des Grieux  Dev Rao   understudy Félix Marchand, with Emi Sato

Tue 2027-03-16  Manon (prestige 2)
  Manon       Cora Lindqvist  understudy Ana Ruiz, with Dev Rao
  Des Grieux  Ben Okafor      understudy Dev Rao, with Ana Ruiz

Fri 2027-03-19  Manon (prestige 2)
  Manon       Cora Lindqvist  understudy Ana Ruiz, with Dev Rao
  Des Grieux  Ben Okafor      understudy Dev Rao, with Ana Ruiz

Dancer          Dances  Premieres  Broadcasts  Matinees  Understudies  Prestige  Share
Ana Ruiz             2          1           0         1             3        13  19.7%
Cora Lindqvist       3          0           1         0             0        10  15.2%
Emi Sato             1          1           0         0             3        10  15.2%
Ben Okafor           3          0           0         1             1         5   7.6%
Dev Rao              2          1           1         0             2        18  27.3%
Félix Marchand       1          1           0         0             3        10  15.2%

Unmet promise   Ballet  Occasion  Promised  Awarded  Missing
Cora Lindqvist  Manon   any              3        2        1
