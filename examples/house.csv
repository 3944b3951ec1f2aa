region,population,minimum,present
Alabama,5030053,1,7
Alaska,736081,1,1
Arizona,7158923,1,9
Arkansas,3013756,1,4
California,39576757,1,53
Colorado,5782171,1,7
Connecticut,3608298,1,5
Delaware,990837,1,1
Florida,21570527,1,27
Georgia,10725274,1,14
Hawaii,1460137,1,2
Idaho,1841377,1,2
Illinois,12822739,1,18
Indiana,6790280,1,9
Iowa,3192406,1,4
Kansas,2940865,1,4
Kentucky,4509342,1,6
Louisiana,4661468,1,6
Maine,1363582,1,2
Maryland,6185278,1,8
Massachusetts,7033469,1,9
Michigan,10084442,1,14
Minnesota,5709752,1,8
Mississippi,2963914,1,4
Missouri,6160281,1,8
Montana,1085407,1,1
Nebraska,1963333,1,3
Nevada,3108462,1,4
New Hampshire,1379089,1,2
New Jersey,9294493,1,12
New Mexico,2120220,1,3
New York,20215751,1,27
North Carolina,10453948,1,13
North Dakota,779702,1,1
Ohio,11808848,1,16
Oklahoma,3963516,1,5
Oregon,4241500,1,5
Pennsylvania,13011844,1,18
Rhode Island,1098163,1,2
South Carolina,5124712,1,7
South Dakota,887770,1,1
Tennessee,6916897,1,9
Texas,29183290,1,36
Utah,3275252,1,4
Vermont,643503,1,1
Virginia,8654542,1,11
Washington,7715946,1,10
West Virginia,1795045,1,3
Wisconsin,5897473,1,8
Wyoming,577719,1,1
