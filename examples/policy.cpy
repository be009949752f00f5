      * A policy master record, of 128 bytes.
       01  POLICY.
           05  POLICY-NUMBER           PIC X(8).
           05  POLICY-TYPE             PIC X.
               88  IS-AUTO             VALUE 'A'.
               88  IS-HOME             VALUE 'H' 'R'.
               88  IS-LIFE             VALUE 'L'.
           05  HOLDER.
               10  LAST-NAME           PIC X(14).
               10  FIRST-NAME          PIC X(10).
           05  PREMIUM                 PIC S9(7)V99 COMP-3.
           05  START-DATE              PIC 9(8).
           05  BALANCE                 PIC S9(5)V99.
           05  COVER                   PIC X(30).
      *@WHEN POLICY-TYPE = 'A'
           05  AUTO-COVER REDEFINES COVER.
               10  VEHICLE             PIC X(17).
               10  MODEL-YEAR          PIC 9(4) COMP.
               10  DEDUCTIBLE          PIC S9(5)V99 COMP-3.
      *@WHEN POLICY-TYPE = 'H' 'R'
           05  HOME-COVER REDEFINES COVER.
               10  STREET              PIC X(20).
               10  REBUILD-COST        PIC S9(9)V99 COMP-3.
               10  YEAR-BUILT          PIC 9(4).
      *@WHEN POLICY-TYPE = 'L'
           05  LIFE-COVER REDEFINES COVER.
               10  SUM-ASSURED         PIC S9(9)V99 COMP-3.
               10  BENEFICIARY OCCURS 2 TIMES.
                   15  RELATION        PIC X(8).
                   15  SHARE           PIC 9V999 COMP-3.
           05  CLAIM-COUNT             PIC 9.
           05  CLAIM OCCURS 0 TO 3 TIMES DEPENDING ON CLAIM-COUNT.
               10  CLAIM-DATE          PIC 9(8).
               10  PAID                PIC S9(7)V99 COMP-3.
           05  FILLER                  PIC X(5).
